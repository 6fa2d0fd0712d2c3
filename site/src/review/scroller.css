.scroller { overflow-x: auto; margin-block: 0.3rem; container-type: inline-size }
