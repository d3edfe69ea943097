@import "stet/look";

@palette { color: #b8431f; gray: warm }

body { background: #0a3f68; overflow: hidden }
main, #sea { position: fixed; inset: 0; width: 100%; height: 100%; max-width: none }
