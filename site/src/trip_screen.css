.to-sign { display: flex; gap: 1rem; align-items: center; justify-content: space-between; margin-top: 0.4rem }
.to-sign .offered { white-space: normal }
.to-sign .button { flex: none }
