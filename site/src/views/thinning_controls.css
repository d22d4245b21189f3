.segmented { display: flex; width: 100% }
.segmented button { flex: 1 }
small { font-size: 0.6875rem }
