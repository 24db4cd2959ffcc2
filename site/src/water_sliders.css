/* Only the handle shows, and only it takes a press. Its middle is on the flood line. */
.slider {
  position: absolute;
  width: 30px;
  margin: calc(var(--handle-height) / -2) 0 0 -15px;
  pointer-events: none;
  outline: none;
  cursor: ns-resize;
  user-select: none;
}

.handle {
  position: absolute;
  inset-inline: 0;
  bottom: calc((100% - var(--handle-height)) * var(--level));
  box-sizing: border-box;
  height: var(--handle-height);
  border: 1px solid #fff;
  border-radius: 8px;
  background: linear-gradient(#fff, #fff) 50% 7px / 12px 2px no-repeat,
    linear-gradient(#fff, #fff) 50% 11px / 12px 2px no-repeat, var(--water);
  box-shadow: 0 1px 3px #0005;
  pointer-events: auto;
}

.slider:focus-visible .handle { outline: 2px solid var(--foreground) }
