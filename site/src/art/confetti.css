i { position: absolute; top: -2rem; width: 0.6rem; height: 1rem }

@media (prefers-reduced-motion: no-preference) {
  i { animation: flutter linear }
}

@keyframes flutter { to { transform: translate(3rem, 110cqh) rotate3d(1, 2, 1, 900deg) } }
