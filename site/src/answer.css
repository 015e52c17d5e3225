form { display: flex; flex-flow: row wrap; align-items: center; gap: 8px 10px; max-width: none }
input { flex: 1 1 8rem; width: 0; max-width: 18rem; height: 46px; font-size: 1.35rem; font-weight: 600 }
input::placeholder { font-weight: 400 }
p { flex-basis: 100%; font-size: 0.9rem }
#advice:empty { margin-top: -8px }

.nudges { display: flex; gap: 4px }
.nudges button { width: 52px; height: 46px; font-size: 1.2rem; touch-action: manipulation }
.help { align-self: center; margin-inline-start: auto }
