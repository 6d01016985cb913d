@import "stet/look";

@palette { color: #ffb15e }

main {
  position: fixed;
  inset: 0;
  overflow: hidden;
  background: #100e26;
}

.stage {
  position: absolute;
  inset: 0;
  width: 100%;
  height: 100%;
  touch-action: none;
}
