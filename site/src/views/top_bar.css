.bar { display: flex; flex-wrap: wrap; align-items: center; gap: 0.75rem; }
.bar hgroup { display: block; flex: 1 1 13rem; min-width: 0; }
.bar h1 { margin: 0; font-size: 1.05rem; line-height: 1.25; }
.bar p { margin: 0; font-size: 0.85rem; overflow-wrap: anywhere; }
.commands { --gap: 0.3rem; }
