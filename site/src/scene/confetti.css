rect { opacity: 0; animation: scatter 2.2s cubic-bezier(0.1, 0.7, 0.3, 1) }

@keyframes scatter {
  from, 60% { opacity: 1 }
  to { translate: 240px; rotate: 2turn }
}

@media (prefers-reduced-motion) {
  rect { animation: none }
}
