<style>
  /* A browser cuts a tall picture wherever the paper ends, and A4 is taller than a sheet. So in
     print, each sheet moves down to the top of its own piece of paper. There 100vh is the paper's
     height in pixels, of which an inch has 96. An inch has 254 of the drawing's units. */
  @media print {
    :root { height: calc((var(--sheets) - 1) * 100vh + 279mm); }
    .sheet { transform: translateY(calc(var(--sheets-above) * 100vh * 254 / 96)); }
  }
</style>
