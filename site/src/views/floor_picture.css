canvas { display: block; width: 100%; height: 11.5rem; }

@media (width < 52rem) {
  canvas { height: 7.5rem; }
}
