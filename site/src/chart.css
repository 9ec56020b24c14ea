/* A measurement grows to the right in any language, as it does on a ruler. */
.chart { container-type: inline-size; direction: ltr; display: grid; gap: .25rem; margin: 0; padding-inline: .9rem }

.water {
  position: relative;
  padding: 2.4rem 0 .5rem;
  border-bottom: 2px solid var(--input);
  background: linear-gradient(transparent -40%, var(--selected));
  print-color-adjust: exact;
}

.beyond {
  position: absolute;
  inset-block: 0;
  background:
    repeating-linear-gradient(135deg, transparent 0 7px, color-mix(in srgb, var(--destructive) 8%, transparent) 7px 8px),
    var(--destructive-soft);
}

.limit-line, .earlier-line { position: absolute; inset-block: 0; translate: -1px }
.limit-line { border-left: 2px solid var(--destructive) }
.earlier-line, .dashes { border-left: 2px dashed var(--input) }
.dashes { height: 1rem }

.limit-line span {
  position: absolute;
  left: 0;
  padding: .2rem .55rem;
  background: var(--destructive-fill);
  color: var(--destructive-foreground);
  font-size: .8rem;
  font-weight: 600;
  white-space: nowrap;
}

.limit-line.flipped span { left: auto; right: 0 }

.boats {
  --yacht: 1.7rem;
  --lane-height: 3.5rem;
  position: relative;
  height: calc(max(var(--lanes), 2) * var(--lane-height));
  margin: 0;
  padding: 0;
  list-style: none;
}

.marker {
  position: absolute;
  bottom: calc(var(--lane) * var(--lane-height));
  display: grid;
  gap: 2px;
  justify-items: center;
  margin: 0;
  translate: -50%;
}

.marker span {
  max-width: 8.8cqw;
  padding-inline: .3rem;
  overflow: hidden;
  border-radius: .5rem;
  background: var(--card);
  font-size: .72rem;
  font-weight: 500;
  line-height: 1.4;
  text-overflow: ellipsis;
  white-space: nowrap;
}

.marker[data-count]::after {
  content: attr(data-count);
  position: absolute;
  z-index: 1;
  top: -.2rem;
  right: 55%;
  padding-inline: .3rem;
  border-radius: .5rem;
  outline: 1px solid var(--card);
  background: var(--hull);
  color: var(--card);
  font-size: .7rem;
  font-weight: 700;
  line-height: 1.3;
}

@media (width < 40rem) {
  .boats { --yacht: min(1.7rem, 8cqw); --lane-height: 2rem }
  .marker span { display: none }
}

/* However many boats are close together, their lanes close up to fit. */
.boats.compact { --yacht: clamp(.8rem, 3.2cqw, 1.4rem); --lane-height: min(var(--yacht) * 1.25, 18rem / var(--lanes)) }
.compact .marker span { display: none }

.yacht { width: var(--yacht); height: auto; overflow: visible; fill: var(--hull); stroke: var(--hull); stroke-linejoin: round }
.pennant { display: none; fill: var(--warning-mark); stroke: var(--warning-mark) }
.mine .pennant { display: block }
.marker { color: var(--hull) }
.still_races { --hull: var(--primary-text) }
.newly_excluded { --hull: var(--destructive) }
.still_exempt { --hull: var(--warning) }
.let_back_in { --hull: var(--success) }
.already_out { --hull: var(--muted-foreground) }
.already_out .yacht { fill: none }

.axis { position: relative; height: 1.25rem; color: var(--muted-foreground); font-size: .75rem }
.axis span { position: absolute; translate: -50%; font-variant-numeric: tabular-nums }

figcaption { --yacht: .95rem; display: flex; flex-wrap: wrap; gap: .35rem 1.25rem; margin-top: .5rem; font-size: .85rem }
.key { display: inline-flex; align-items: center; gap: .4rem }
