# La caleta. Este guion trae errores a propósito.
La lancha te deja en el muelle. El [faro] está apagado y sube la [niebla].

> Doña Rosa: faro
Lo cuidaba [mi compadre|farero], pero se lo llevó el Caleuche.

> Don Lucho: farero + niebla
Salió con esta misma niebla, po. Ahí quedó su [bote], con la [llave adentro.

> Don Lucho: llave
Esa abre la [cueva] que hay bajo el faro.

> La Pincoya: Caleuche + cueva
Espéralo allí a medianoche.
