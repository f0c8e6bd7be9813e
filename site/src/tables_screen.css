.row-link { font-weight: 600 }
.district { display: block }
.lacks { display: flex; flex-wrap: wrap; gap: 0.3rem; max-width: 26rem; padding-block: 0.3rem }
