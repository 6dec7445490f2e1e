footer { flex-wrap: wrap }
.warning { flex-basis: 100%; text-align: end }
