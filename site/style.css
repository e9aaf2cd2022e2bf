@import "stet/look";

@palette { color: #b4661a; gray: warm }

:root {
  --wood: #bb9c7c;
  --far-wood: #96795e;
  --heartwood: #ead3ac;
  --bark: #4d382b;
  --leaf: #8fbf6a;
  --eye: #2c1f18;
}
