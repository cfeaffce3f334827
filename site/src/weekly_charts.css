.chart, .sparkline { --bar-color: color-mix(in oklab, var(--muted-foreground) 28%, transparent) }
.counted { --bar-color: var(--primary) }
.bar { min-height: 2px; border-radius: 3px 3px 0 0; background: var(--bar-color) }

.chart { display: flex; gap: clamp(3px, 1.2vw, 1rem); padding: 0; list-style: none; text-align: center; overflow-wrap: normal }
.chart li { flex: 1; min-width: 0; margin: 0 }
.chart .bar { flex: none }
.chart b { font-size: .8rem; font-weight: 600 }
.column { display: flex; flex-direction: column; justify-content: end; height: 7rem; margin-top: 1.75rem }

.sparkline { display: flex; align-items: end; gap: 2px; width: 8rem; height: 1.6rem }
.sparkline .bar { flex: 1; border-radius: 1px }

/* A phone's columns are narrow. The huge word-spacing puts each word of "1h 20m" or "Feb 8" on its
   own line, so that labels all break alike, and not just those that don't fit. */
@media (width < 40rem) {
  .chart b, .chart small { display: block; font-size: .68rem; line-height: 1.2; word-spacing: 100vw }
}
