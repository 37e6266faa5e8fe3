.help { width: min(46rem, 100vw - 2rem); max-width: none; }
h2 { outline: none; }
h3 { font-size: 1.05rem; }
.topics { display: grid; grid-template-columns: repeat(auto-fit, minmax(16rem, 1fr)); gap: 1rem 1.5rem; }
