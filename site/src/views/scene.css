.scene { position: absolute; inset: 0; width: 100%; height: 100%; max-width: none }

.washing-up { animation: wash-up 2.6s ease-out }

@keyframes wash-up {
  from { translate: -130px -100px; scale: .35; opacity: 0 }
  30% { translate: -90px -72px; opacity: 1 }
  55% { translate: -50px -62px }
}
