@import "stet/look";

@palette { color: #f5b921; gray: warm }

.game {
  position: fixed;
  inset: 0;
  overflow: hidden;
  background: #12211f;
}

.stage {
  position: absolute;
  width: 100%;
  height: 100%;
}
