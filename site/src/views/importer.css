textarea { max-height: 10rem; font-family: ui-monospace, monospace; font-size: 0.8rem }
.list li > div { flex: 1; min-width: 0 }
.list small { overflow: hidden; text-overflow: ellipsis; white-space: nowrap }
.list select { flex: none; width: 10rem }
