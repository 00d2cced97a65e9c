<style>
  /* Chromium rounds A4's height one way for 100vh and another to cut the pages, so each sheet would
     be a pixel higher than the last, and a booklet's keys would end up across the cuts. So the part
     of the paper that's printed on is a whole number of pixels, just taller than a sheet. The empty
     box stops Chromium from putting its own footer in the margin that this leaves. */
  @page { height: 1055px; margin-bottom: auto; @bottom-center { content: ""; } }
</style>
