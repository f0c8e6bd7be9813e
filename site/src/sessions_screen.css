.filters input[type=search] { flex: 1 1 16rem; max-width: 26rem }
.filters select { flex: 0 1 13rem }
