.enter { max-width: none }
.fields { display: grid; grid-template-columns: repeat(auto-fit, minmax(10rem, 1fr)); gap: 1rem }
.preview { width: 42rem }
.preview form { max-width: none }
