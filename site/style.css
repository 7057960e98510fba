@import "stet/look";

@palette { color: #f0b35a; gray: cool }

html, body { background: #040814; }

#seascape {
  position: fixed;
  inset: 0;
  width: 100%;
  height: 100%;
}
