.stars { color: #8b99a666; letter-spacing: 0.05em }
.earned { color: #f0a500 }
