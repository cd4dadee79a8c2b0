.signal-tabs { flex-wrap: wrap; row-gap: 0 }
