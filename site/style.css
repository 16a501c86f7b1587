@import "stet/look";

@palette { color: #0f6f86; gray: cool }

/* The drawings show real things, so they keep these colors in dark mode. */
:root {
  --spacing: 3.5px;
  --cab: #1d2833;
  --dirt: #b3b2a4;
  --wiped: #e4f3fb;
  --tint: #27598f;
  --workable: #2fc27a;
  --view: #ffd23f;
  --fitting: #6f7f8f;
  --sticker: #ffe9c2;
  --no-mount: #9a4a12;
}

.driver-0 { --driver: #8b4fe0 }
.driver-1 { --driver: #d95f0e }
.driver-2 { --driver: #d6338f }
.driver-3 { --driver: #2472d8 }
.driver-4 { --driver: #8a6d3b }

@page { margin: 12mm }
