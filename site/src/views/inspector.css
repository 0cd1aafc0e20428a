.inspector { border-color: var(--brass); padding-block: .6rem .75rem }
header, .last-row { display: flex; align-items: center; justify-content: space-between }
h2 { margin: 0; font-size: 1.15rem }
.setting { display: grid; grid-template-columns: 4.2rem 1fr 4.2rem; align-items: center; gap: .5rem }
.setting input { width: 100%; min-width: 0 }
.amount { text-align: right }
