.suggestion { display: flex; flex-wrap: wrap; align-items: center; justify-content: space-between; gap: 0.75rem }
.suggestion b { display: block }
.suggestion p { margin: 0 }
