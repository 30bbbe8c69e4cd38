.region { opacity: 0.24; transition: opacity 0.5s; animation: flood 0.5s }
.is-pending, .is-wrong { opacity: 0.42 }
.is-satisfied { opacity: 0.8 }
.stripe { fill: #17111f; opacity: 0.62 }

.region-red { fill: #e8413c }
.region-yellow { fill: #f7cf3a }
.region-blue { fill: #2f86e8 }
.region-orange { fill: #ff8a24 }
.region-purple { fill: #a55bea }
.region-green { fill: #3cbf6b }
.region-white { fill: #fff6e4 }

@keyframes flood { from { opacity: 0 } }
