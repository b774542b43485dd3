.workshop { display: grid; align-content: start; gap: 0.7rem; min-width: 0 }
