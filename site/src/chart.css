/* A measurement grows to the right in any language, as it does on a ruler. */
.chart { container-type: inline-size; direction: ltr; display: grid; gap: .25rem; margin: 0; padding-inline: .9rem }

.water {
  position: relative;
  padding: 2.4rem 0 .5rem;
  border-bottom: 2px solid var(--input);
  background: linear-gradient(transparent -40%, var(--selected));
  print-color-adjust: exact;
}

.beyond {
  position: absolute;
  inset-block: 0;
  background:
    repeating-linear-gradient(135deg, transparent 0 7px, color-mix(in srgb, var(--destructive) 8%, transparent) 7px 8px),
    var(--destructive-soft);
}

.limit-line, .earlier-line { position: absolute; inset-block: 0; translate: -1px }
.limit-line { border-left: 2px solid var(--destructive) }
.earlier-line, .dashes { border-left: 2px dashed var(--input) }
.dashes { height: 1rem }
.break { position: absolute; inset-block: 0 -2px; width: 5px; background: var(--card); translate: -50% }

.limit-line span {
  position: absolute;
  left: 0;
  padding: .2rem .55rem;
  background: var(--destructive-fill);
  color: var(--destructive-foreground);
  font-size: .8rem;
  font-weight: 600;
  white-space: nowrap;
}

.limit-line.flipped span { left: auto; right: 0 }

.boats {
  --yacht: min(1.7rem, 8cqw);
  --lane-height: calc(var(--yacht) * 1.2 + 1.45rem);
  position: relative;
  height: calc(max(var(--lanes), 2) * var(--lane-height));
  margin: 0;
  padding: 0;
  list-style: none;
}

.boats > li { margin: 0 }

/* A marker keeps within its lane, and within `marker_gap` across, so none can hide another. */
.marker {
  position: absolute;
  bottom: calc(var(--lane) * var(--lane-height));
  display: grid;
  grid-template-rows: auto 1rem;
  grid-template-columns: minmax(0, 1fr);
  gap: 2px;
  justify-items: center;
  width: 8.8cqw;
  min-width: 0;
  min-height: 0;
  margin: 0;
  translate: -50%;
}

.name, .count { max-width: 100%; padding-inline: .3rem; border-radius: .5rem; font-size: .72rem; line-height: 1rem; white-space: nowrap }
.name { overflow: hidden; background: var(--card); font-weight: 500; text-overflow: ellipsis }
.count { min-width: 1rem; text-align: center; background: var(--hull); color: var(--card); font-weight: 700 }

@container (width < 44rem) {
  .count { padding-inline: .6cqw; font-size: min(.72rem, 3.6cqw) }
  .count span { display: none }
}

@media (width < 40rem) {
  .name { display: none }
}

.marked-boats { margin: .4rem 0 0; padding: 0; list-style: none; overflow-wrap: anywhere }

/* Ticks would run into each other, so every second one goes. */
@container (width < 24rem) {
  .axis.close span:nth-child(even) { display: none }
}

.yacht { width: var(--yacht); height: auto; overflow: visible; fill: var(--hull); stroke: var(--hull); stroke-linejoin: round }
.pennant { display: none; fill: var(--warning-mark); stroke: var(--warning-mark) }
.mine .pennant { display: block }
.marker { color: var(--hull) }
.still_races { --hull: var(--primary-text) }
.newly_excluded { --hull: var(--destructive) }
.still_exempt { --hull: var(--warning) }
.let_back_in { --hull: var(--success) }
.already_out { --hull: var(--muted-foreground) }
.already_out .yacht { fill: none }

.axis { position: relative; height: 1.25rem; color: var(--muted-foreground); font-size: .75rem }
.axis span { position: absolute; translate: -50%; font-variant-numeric: tabular-nums }
.far-off { color: var(--muted-foreground); font-size: .75rem }
.far-off.high_strip { text-align: right }

figcaption { --yacht: .95rem; display: flex; flex-wrap: wrap; gap: .35rem 1.25rem; margin-top: .5rem; font-size: .85rem }
.key { display: inline-flex; align-items: center; gap: .4rem }
