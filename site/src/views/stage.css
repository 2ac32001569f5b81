canvas { position: absolute; inset: 0; width: 100%; height: 100% }
#model { cursor: grab; touch-action: pan-y }
#model.over-tooth { cursor: pointer }
#model:focus-visible { outline: 3px solid #ffe08a; outline-offset: -3px }
