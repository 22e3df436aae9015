.picture { position: relative; flex: 1; min-height: 0; }
.plan-frame, .model-frame { position: absolute; inset: 0; }
.model-frame { background: linear-gradient(light-dark(#dcebf5, #16212e), var(--paper) 80%); }
.switch { position: absolute; inset: auto auto 0.5rem 0.5rem; }
input { position: absolute; inset: auto 0.75rem 0.5rem auto; width: 7rem; }
.covered { visibility: hidden; }
