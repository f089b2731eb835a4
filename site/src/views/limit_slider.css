.limit { gap: 0.1rem; }
.limit span { display: flex; justify-content: space-between; }
.limit input { width: 100%; height: 1.4rem; min-height: 0; touch-action: pan-y pinch-zoom; }
