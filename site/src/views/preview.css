svg { display: block; width: 100%; background: white }
svg.embossed { background: #dccfb8 }
