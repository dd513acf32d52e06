.stage { position: relative; border-radius: 14px; }
.stage.ready svg { cursor: crosshair; }

svg {
  display: block;
  width: 100%;
  border-radius: 14px;
  box-shadow: 0 12px 40px #0007;
  touch-action: none;
  -webkit-user-select: none;
  user-select: none;
}
