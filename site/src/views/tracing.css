.controls { display: flex; align-items: center; gap: 0.4rem }
.controls input { width: 5rem }

.overlay { position: absolute; pointer-events: none }
.overlay img { display: block; width: 100%; height: 100%; object-fit: contain }
