.slider { display: grid; grid-template-columns: 4.4em 1fr 3.7em; align-items: center; gap: 0.4rem }
.slider input { width: 100%; min-width: 0; margin: 0 }
.slider .number { text-align: right }
