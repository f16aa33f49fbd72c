#board { display: block; width: 100%; height: 100%; user-select: none; touch-action: none; --glide: 0.55s; }
