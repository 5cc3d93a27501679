.storm { pointer-events: none; animation: gather 1.5s }
.flake { fill: #fff; animation: blow 2.4s linear infinite }

@keyframes gather { from { opacity: 0 } }
@keyframes blow {
  0% { translate: 30px -35px; opacity: 0 }
  30%, 70% { opacity: 0.9 }
  100% { translate: -30px 35px; opacity: 0 }
}
