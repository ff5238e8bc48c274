.pump {
  position: absolute;
  min-width: 0;
  min-height: 0;
  padding: 0;
  border-radius: 10px;
  background: none;
  cursor: pointer;
  touch-action: manipulation;
}

@media (hover: hover) {
  .pump:hover:enabled {
    background: rgb(255 255 255 / 0.1);
  }
}
