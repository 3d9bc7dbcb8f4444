.legend { flex-wrap: nowrap; padding-top: 0; }
input { flex: 0 0 7rem; min-height: 0; height: 18px; }
#readout { flex: 1; font-variant-numeric: tabular-nums; }
#readout b { white-space: nowrap; }
