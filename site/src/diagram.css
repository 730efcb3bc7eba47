.diagram { margin: 0; border: 1px solid var(--border); border-radius: var(--radius); background: var(--card); overflow: hidden }
/* The padding keeps the zoom buttons off the last box. */
svg { display: block; width: 100%; padding-bottom: 1.75rem }
.tier { text-anchor: middle; font-size: 11px; letter-spacing: .08em; text-transform: uppercase; fill: var(--muted-foreground) }

.thread { fill: none; stroke: var(--input); stroke-width: 1.5; transition: stroke .2s }
.thread.alternative { stroke-dasharray: 5 4 }
.thread.broken { stroke: var(--destructive); stroke-width: 2 }
.thread:hover { stroke-width: 3.5 }

.business { --fill: var(--background); --edge: var(--input); --ink: var(--foreground); --note: var(--muted-foreground); cursor: pointer; outline: none }
.stopped { --fill: var(--destructive-soft); --edge: var(--destructive); --note: var(--destructive) }
.strained { --fill: var(--warning-soft); --edge: var(--warning-mark); --note: var(--warning) }
.closed { --fill: var(--destructive-fill); --edge: var(--destructive-fill); --ink: var(--destructive-foreground); --note: var(--destructive-foreground) }
.business rect { fill: var(--fill); stroke: var(--edge); transition: fill .2s, stroke .2s }
.business.waiting rect { stroke-dasharray: 3 3 }
.business:hover rect { stroke-width: 2 }
.business:focus-visible rect { stroke: var(--ring); stroke-width: 3 }
.business rect.tag { fill: var(--ring); stroke: none }
.name { font-size: 13px; font-weight: 600; fill: var(--ink) }
.caption { font-size: 11.5px; fill: var(--note) }

figcaption { display: flex; flex-wrap: wrap; gap: .375rem 1.25rem; margin: 0; padding: .625rem 1rem; border-top: 1px solid var(--border); font-size: .8125rem; color: var(--muted-foreground) }
figcaption span { display: flex; align-items: center; gap: .4rem }
.key { width: 1.25rem; height: .8rem; border: 1px solid var(--edge, var(--input)); border-radius: 3px; background: var(--fill, var(--background)) }
.key.line { height: 0; border-width: 2px 0 0; border-radius: 0 }
.key.alternative, .key.waiting { border-style: dashed }
.key.factory { border-right: 4px solid var(--ring) }
