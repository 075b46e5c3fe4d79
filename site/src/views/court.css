svg { position: absolute; inset: 0; width: 100%; height: 100%; background: #0f3440; }
.floor { fill: #d9a866; stroke: #fff6e6; }
.plank { stroke: #b9854566; stroke-width: 0.5; }
.line { fill: none; stroke: #fff6e6; }
.paint { fill: #17505f; stroke: #fff6e6; }
.hoop { fill: none; stroke: #ff7a2e; stroke-width: 1.3; }
.crest { fill: #fff6e6; font: italic 800 20px Georgia, serif; text-anchor: middle; }

.team-home { --kit: #0b7f96; }
.team-away { --kit: #c7361c; }
.player { fill: var(--kit); stroke: white; stroke-width: 1.2; transition: translate 0.45s ease-in-out; }
.ball { fill: #ff8a1e; stroke: #3a1a00; stroke-width: 0.7; transition: translate 0.25s ease-out; }
.points { fill: white; font-size: 14px; font-weight: 800; text-anchor: middle; animation: rise 0.6s forwards; }

#score, .caption { position: absolute; left: 50%; translate: -50%; white-space: nowrap; }
#score { bottom: 1.5cqw; display: flex; overflow: hidden; border-radius: 1cqw; box-shadow: 0 2px 8px #000a; }
#score span { padding: 0.6cqw 2.6cqw; background: var(--kit, #10131a); font-size: 3.4cqw; }
#score b { display: inline-block; min-width: 2ch; font-family: var(--digits); font-size: 4cqw; }
.caption { top: 8cqw; padding: 0.8cqw 3cqw; border-radius: 1cqw; background: #10131aee; color: var(--amber); font-size: 4cqw; font-weight: 700; }

@keyframes rise { to { translate: 0 -16px; opacity: 0; } }
