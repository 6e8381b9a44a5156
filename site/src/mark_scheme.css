/* A range goes below its name if the two don't fit side by side. */
.ranges > li { flex-wrap: wrap; row-gap: 0 }
.ranges > li > div { flex: 1 1 7rem }
