.editor {
  container-type: inline-size;
  overflow: clip;
  border: 1px solid var(--border);
  border-radius: 14px;
  background: var(--card);
}

.layers { position: relative; isolation: isolate; width: 100cqw }
.reach { fill: transparent }
.main-road { fill: none; stroke: transparent; stroke-width: 36; cursor: not-allowed }
.spot { cursor: pointer }
.preview { fill: #f2621a; stroke: #fff; stroke-width: 2; opacity: 0 }
.gap .preview { fill-opacity: .45; stroke: var(--ink); stroke-dasharray: 4 3; opacity: 1 }

@media (hover: hover) {
  .spot:hover .preview { opacity: .85 }
}

.handle {
  position: absolute;
  width: 4.8%;
  aspect-ratio: 1;
  margin: -2.4%;
  border-radius: 50%;
  cursor: grab;
  touch-action: none;
}

/* This covers the board right to its corners, even where another barricade's handle reaches. */
.handle::before { content: ""; position: absolute; z-index: 1; inset: 34% -4% }
.upright::before { inset: -4% 34% }

.held { cursor: grabbing }

/* The zoom buttons stand over the trees in the top corner, where they hide no street or home. */
@container (width >= 44rem) {
  .editor :global(.zoomable-buttons) { top: .5rem; bottom: auto }
}

/* A small map has no room for them there, so they get a strip of their own. */
@container (width < 44rem) {
  .layers { margin-bottom: 3rem }
}

/* The map stays in view beside a long list. */
@media (width >= 60rem) and (height >= 34rem) {
  .editor { position: sticky; top: 1rem }
}
