/* The padding is room for the labels, and on the right for half of one that's at the very end of
   the axis. A small chart has less of everything. */
.chart {
  height: 24rem;
  padding: 1.25rem 1.5rem 1.75rem 4rem;
  font-size: .75rem;
  color: var(--muted-foreground);
}
.chart.small { height: 11rem; padding: 1rem 1.25rem 1.25rem 3.5rem; font-size: .6875rem }
.plot {
  position: relative;
  isolation: isolate;
  height: 100%;
  border-bottom: 1px solid var(--input);
}
.plot span { white-space: nowrap }

svg { position: absolute; inset: 0; width: 100%; height: 100%; overflow: hidden }
polyline { fill: none; stroke-width: 2; stroke-linejoin: round; vector-effect: non-scaling-stroke }
polyline.promises { stroke: var(--primary-text) }
polyline.trend { stroke: var(--tone-mark); stroke-dasharray: 6 5 }
polyline.finish-line { stroke: var(--muted-foreground); stroke-width: 1.25 }
.finished-area { fill: var(--muted-foreground); opacity: .13 }

.tick-up { position: absolute; inset-inline: 0; border-top: 1px solid var(--border) }
.tick-up span { position: absolute; right: calc(100% + .4rem); translate: 0 -50% }
.tick-across { position: absolute; top: calc(100% + .3rem); translate: -50% }
.small .tick-across:nth-of-type(even) { display: none }

.today { position: absolute; inset-block: 0; border-left: 1px dotted var(--input) }
.today span { position: absolute; bottom: 100%; translate: -50% }

/* This is a point with no size, so it can't take a click from a dot beside it. It has no
   `translate`, which would stop its dot from being raised above the other dots' buttons. */
.promise { position: absolute; display: grid; place-content: center; width: 0; height: 0 }

/* An agreed baseline has a diamond around its dot. */
.promise.agreed::before, .agreed-key {
  content: "";
  width: .7rem;
  height: .7rem;
  border: 1.5px solid var(--foreground);
  rotate: 45deg;
}
.promise.agreed::before { position: absolute; translate: -50% -50%; pointer-events: none }
.chart:not(.small) .promise.agreed::before { width: 1rem; height: 1rem }

.landing {
  position: absolute;
  translate: -50% -50%;
  width: .8rem;
  height: .8rem;
  border: 2.5px solid var(--tone-mark);
  border-radius: 50%;
  background: var(--card);
}

/* The date goes above and to the left of its mark. Where it's short of room, it slides just far
   enough to stay inside the plot, since the other labels are all outside that. Its shadow
   keeps it readable over a line. */
.landing span {
  position: absolute;
  right: 100%;
  bottom: calc(100% + .1rem);
  translate: max(0px, 100% + .5rem - var(--room-left)) max(0px, 100% + .4rem - var(--room-above));
  font-weight: 600;
  color: var(--tone);
  text-shadow: 2px 0 var(--card), -2px 0 var(--card), 0 2px var(--card), 0 -2px var(--card);
}
.chart:not(.small) .plot { container-type: size }  /* That room is a share of this. */
.small .landing span { display: none }

.legend {
  display: flex;
  flex-wrap: wrap;
  gap: .25rem 1.25rem;
  margin: 0;
  padding: 0;
  font-size: .8125rem;
  color: var(--muted-foreground);
}
.legend :global(li) { display: flex; align-items: center; gap: .4rem; margin: 0 }
.key { width: 1.25rem; border-top: 2px solid var(--primary-text) }
.key.trend { border-top: 2px dashed var(--tone-mark, var(--input)) }
.key.finish-line {
  height: .6rem;
  border-top: 1px solid var(--muted-foreground);
  background: color-mix(in srgb, var(--muted-foreground) 13%, transparent);
}

@media (width < 40rem) {
  .chart { height: 20rem }
  .tick-across:nth-of-type(even) { display: none }
}
