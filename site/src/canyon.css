.gorge { overflow: hidden auto; background: #e4b27e; scrollbar-color: #8d4a38 #e4b27e }
svg { display: block; width: min(100%, 88dvh); margin: auto; overflow: visible }
