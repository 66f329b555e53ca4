@import "stet/look";

@palette { color: #0b7f74; gray: cool }

:root {
  --radius: 10px;
}

:root, body {
  background: var(--sidebar);
}
