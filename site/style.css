@import "stet/look";

@palette { color: #17664f; gray: warm }

/* Throughout the page, green is for hours that are earned and amber for those that are needed. */
:root {
  --font-heading: "Iowan Old Style", Charter, "Bitstream Charter", Georgia, serif;
  --font-size: 15px;
  --paper: light-dark(#f6f4ee, #131412);
  --earned: light-dark(#23805f, #4fbf96);
  --needed: light-dark(#d98a1f, #e3a344);
  --needed-soft: light-dark(#f5dfb8, #5c4620);
}

html, body { background: var(--paper) }
:root:has(:modal) { overflow: hidden }
h2 { font-size: 1.4rem }
