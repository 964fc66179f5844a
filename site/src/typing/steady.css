/* However short the page gets, it can still scroll far enough to keep the rows where they are. */
@media screen {
  .panel :global([data-steady="last"]) { position: relative }
  .panel :global([data-steady="last"])::before { content: ""; position: absolute; width: 1px; height: 100dvh; pointer-events: none }
}
