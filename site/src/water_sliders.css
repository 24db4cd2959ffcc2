/* Only the handle shows, and only it takes a press. Its middle is on the flood line. */
input {
  position: absolute;
  width: 30px;
  min-height: 0;
  margin: -11px 0 0 -15px;
  padding: 0;
  appearance: none;
  background: none;
  writing-mode: vertical-lr;
  direction: rtl;
  pointer-events: none;
  touch-action: none;
  outline: none;
  --grip: linear-gradient(#fff, #fff) 50% 7px / 12px 2px no-repeat,
    linear-gradient(#fff, #fff) 50% 11px / 12px 2px no-repeat, var(--water);
}

input::-webkit-slider-runnable-track { width: auto; height: auto; background: none }

input::-webkit-slider-thumb {
  box-sizing: border-box;
  width: 30px;
  height: 22px;
  margin: 0;
  appearance: none;
  border: 1px solid #fff;
  border-radius: 8px;
  background: var(--grip);
  box-shadow: 0 1px 3px #0005;
  cursor: ns-resize;
  pointer-events: auto;
}

input::-moz-range-thumb {
  box-sizing: border-box;
  width: 30px;
  height: 22px;
  border: 1px solid #fff;
  border-radius: 8px;
  background: var(--grip);
  cursor: ns-resize;
  pointer-events: auto;
}

input:focus-visible::-webkit-slider-thumb { outline: 2px solid var(--foreground) }
input:focus-visible::-moz-range-thumb { outline: 2px solid var(--foreground) }
