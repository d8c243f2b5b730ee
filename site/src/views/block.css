.swatch { display: block; width: 100%; height: auto; border-radius: inherit }

.thread {
  fill: none;
  stroke: #fff6e2c0;
  stroke-width: 1.1;
  stroke-dasharray: 2.4 2.2;
  stroke-linecap: round;
}

.thread.on-pale { stroke: #364a8290 }
