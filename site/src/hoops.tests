const pair = Arrangement { red: Spot { x: -100, y: 500 }, blue: Spot { x: 100, y: 500 } }

expect pair.around(Spot { x: -250, y: 500 }).hoops() == [:red]
expect pair.around(Spot { x: 0, y: 500 }).hoops() == [:red, :blue]
expect pair.around(Spot { x: 250, y: 500 }).hoops() == [:blue]
expect pair.around(Spot { x: 0, y: 900 }).is_blank()

expect pair.fits_among([Spot { x: 0, y: 500 }])
expect not pair.fits_among([Spot { x: 0, y: 500 }, Spot { x: 340, y: 500 }])
