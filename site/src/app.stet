import ./screens/welcome { Welcome }

view Page() { <main><Welcome/></main> }
