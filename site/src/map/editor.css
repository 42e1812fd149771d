.editor {
  overflow: clip;
  border: 1px solid var(--border);
  border-radius: 14px;
  background: var(--card);
}

.reach, .handle { fill: transparent }
.spot, .handle { cursor: pointer }
.preview { fill: #f2621a; stroke: #fff; stroke-width: 2; opacity: 0 }

@media (hover: hover) {
  .spot:hover .preview { opacity: .85 }
}
