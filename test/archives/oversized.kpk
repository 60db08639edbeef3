û]ÚÄ	W*¨BûÕHf]ÍðKã®M{š«/€P3P/;ÛPWlƒB«Î4ür—÷œ<®´a«Ê’t6}GfŠ /ü£¤•¡±P¦“ÿY¨w€˜eÕïù·A8Š<