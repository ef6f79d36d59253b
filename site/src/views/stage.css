.stage {
  grid-area: stage;
  position: relative;
  overflow: hidden;
  border-radius: 18px;
  background: radial-gradient(ellipse at 50% 40%, #2f5468, #1b3142);
}

canvas { position: absolute; inset: 0; width: 100%; height: 100% }
