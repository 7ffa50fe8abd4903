@import "stet/look";

@palette { color: #8a6420; gray: warm; buttons: ink }

:root {
  --paper: #ece9e1;
}

body { margin: 0; background: var(--paper) }

.stage { position: fixed; inset: 0; overflow: hidden }
.stage canvas { position: absolute; width: 100%; height: 100% }
