{"career":{"seed":1,"cash":20000,"owned":[],"books":[],"stars":{"office":3,"concert":3,"regulars":3}},"stack":{"tiers":[["beef","lamb","lamb","chicken","chicken"],["beef","lamb","lamb","lamb","chicken","chicken"],["beef","lamb","lamb","lamb","chicken","chicken"],["beef","beef","lamb","lamb","lamb","chicken","chicken"],["beef","beef","lamb","lamb","lamb","chicken","chicken"],["beef","beef","lamb","lamb","lamb","lamb","chicken","chicken"],["beef","beef","lamb","lamb","lamb","lamb","chicken","chicken"],["beef","beef","lamb","lamb","lamb","lamb","chicken","chicken","chicken"],["beef","beef","lamb","lamb","lamb","lamb","chicken","chicken","chicken"]]},"opening_price":850,"night":{"street":{"seed":1,"day":1,"corner":"alley"},"knife":"old","grill":{"stet_version":2,"tiers":[{"layers":[{"meat":"beef","grams":40},{"meat":"lamb","grams":60},{"meat":"lamb","grams":80},{"meat":"chicken","grams":97}],"heat":4408},{"layers":[{"meat":"beef","grams":40},{"meat":"lamb","grams":60},{"meat":"lamb","grams":80},{"meat":"lamb","grams":100},{"meat":"chicken","grams":115}],"heat":5412},{"layers":[{"meat":"beef","grams":40},{"meat":"lamb","grams":60},{"meat":"lamb","grams":80},{"meat":"lamb","grams":100},{"meat":"chicken","grams":115}],"heat":5676},{"layers":[{"meat":"beef","grams":40},{"meat":"beef","grams":60},{"meat":"lamb","grams":80},{"meat":"lamb","grams":100},{"meat":"lamb","grams":120},{"meat":"chicken","grams":133}],"heat":6840},{"layers":[{"meat":"beef","grams":40},{"meat":"beef","grams":60},{"meat":"lamb","grams":80},{"meat":"lamb","grams":100},{"meat":"lamb","grams":120},{"meat":"chicken","grams":132}],"heat":7872},{"layers":[{"meat":"beef","grams":40},{"meat":"beef","grams":60},{"meat":"lamb","grams":80},{"meat":"lamb","grams":100},{"meat":"lamb","grams":120},{"meat":"lamb","grams":140},{"meat":"chicken","grams":149}],"heat":8800},{"layers":[{"meat":"beef","grams":40},{"meat":"beef","grams":60},{"meat":"lamb","grams":80},{"meat":"lamb","grams":100},{"meat":"lamb","grams":120},{"meat":"lamb","grams":140},{"meat":"chicken","grams":149}],"heat":8692},{"layers":[{"meat":"beef","grams":40},{"meat":"beef","grams":60},{"meat":"lamb","grams":80},{"meat":"lamb","grams":100},{"meat":"lamb","grams":120},{"meat":"lamb","grams":140},{"meat":"chicken","grams":160},{"meat":"chicken","grams":170}],"heat":7260},{"layers":[{"meat":"beef","grams":40},{"meat":"beef","grams":60},{"meat":"lamb","grams":80},{"meat":"lamb","grams":100},{"meat":"lamb","grams":120},{"meat":"lamb","grams":140},{"meat":"chicken","grams":160},{"meat":"chicken","grams":170}],"heat":7296}],"flames":["low","low","low"],"stacked":6800,"tray":{"chicken":45,"beef":0,"lamb":0},"sold":1320,"dripped":185,"burnt":0,"left_over":0},"meat_bill":15768,"price":900,"stars":{"office":3,"concert":3,"regulars":3},"tick":384,"line":[{"customer":{"arrival":360,"crowd":"office","budget":690,"patience":64},"price":850,"top_price":890,"quoted_wait":52},{"customer":{"arrival":374,"crowd":"office","budget":762,"patience":56},"price":850,"top_price":962,"quoted_wait":46}],"visits":[{"customer":{"arrival":42,"crowd":"regulars","budget":498,"patience":68},"tick":42,"outcome":{"missed":"too_dear"}},{"customer":{"arrival":74,"crowd":"office","budget":768,"patience":48},"tick":74,"outcome":{"missed":"too_slow"}},{"customer":{"arrival":77,"crowd":"regulars","budget":700,"patience":76},"tick":77,"outcome":{"missed":"too_dear"}},{"customer":{"arrival":102,"crowd":"regulars","budget":689,"patience":104},"tick":102,"outcome":{"missed":"too_dear"}},{"customer":{"arrival":121,"crowd":"office","budget":980,"patience":48},"tick":121,"outcome":{"missed":"too_slow"}},{"customer":{"arrival":126,"crowd":"office","budget":889,"patience":52},"tick":126,"outcome":{"missed":"too_slow"}},{"customer":{"arrival":132,"crowd":"office","budget":794,"patience":44},"tick":132,"outcome":{"missed":"too_slow"}},{"customer":{"arrival":173,"crowd":"office","budget":985,"patience":28},"tick":173,"outcome":{"missed":"too_slow"}},{"customer":{"arrival":145,"crowd":"office","budget":662,"patience":64},"tick":180,"outcome":{"paid":850},"kebab":{"chicken":120,"beef":0,"lamb":0}},{"customer":{"arrival":168,"crowd":"office","budget":779,"patience":28},"tick":188,"outcome":{"paid":850},"kebab":{"chicken":120,"beef":0,"lamb":0}},{"customer":{"arrival":169,"crowd":"office","budget":903,"patience":48},"tick":196,"outcome":{"paid":850},"kebab":{"chicken":120,"beef":0,"lamb":0}},{"customer":{"arrival":178,"crowd":"office","budget":828,"patience":28},"tick":204,"outcome":{"paid":850},"kebab":{"chicken":120,"beef":0,"lamb":0}},{"customer":{"arrival":183,"crowd":"office","budget":697,"patience":60},"tick":212,"outcome":{"paid":850},"kebab":{"chicken":120,"beef":0,"lamb":0}},{"customer":{"arrival":199,"crowd":"office","budget":723,"patience":64},"tick":220,"outcome":{"paid":850},"kebab":{"chicken":120,"beef":0,"lamb":0}},{"customer":{"arrival":208,"crowd":"office","budget":996,"patience":48},"tick":228,"outcome":{"paid":850},"kebab":{"chicken":120,"beef":0,"lamb":0}},{"customer":{"arrival":231,"crowd":"office","budget":718,"patience":44},"tick":236,"outcome":{"paid":850},"kebab":{"chicken":120,"beef":0,"lamb":0}},{"customer":{"arrival":234,"crowd":"office","budget":793,"patience":52},"tick":244,"outcome":{"paid":850},"kebab":{"chicken":120,"beef":0,"lamb":0}},{"customer":{"arrival":245,"crowd":"office","budget":899,"patience":60},"tick":245,"outcome":{"missed":"too_slow"}},{"customer":{"arrival":236,"crowd":"office","budget":961,"patience":36},"tick":252,"outcome":{"paid":850},"kebab":{"chicken":120,"beef":0,"lamb":0}},{"customer":{"arrival":260,"crowd":"office","budget":641,"patience":60},"tick":260,"outcome":{"missed":"too_dear"}},{"customer":{"arrival":266,"crowd":"office","budget":819,"patience":36},"tick":266,"outcome":{"missed":"too_slow"}},{"customer":{"arrival":239,"crowd":"office","budget":769,"patience":52},"tick":268,"outcome":{"paid":850},"kebab":{"chicken":120,"beef":0,"lamb":0}},{"customer":{"arrival":268,"crowd":"office","budget":772,"patience":48},"tick":268,"outcome":{"missed":"too_slow"}},{"customer":{"arrival":279,"crowd":"office","budget":818,"patience":48},"tick":279,"outcome":{"missed":"too_slow"}},{"customer":{"arrival":290,"crowd":"regulars","budget":595,"patience":108},"tick":290,"outcome":{"missed":"too_dear"}},{"customer":{"arrival":298,"crowd":"office","budget":744,"patience":44},"tick":298,"outcome":{"missed":"too_slow"}},{"customer":{"arrival":301,"crowd":"regulars","budget":553,"patience":84},"tick":301,"outcome":{"missed":"too_dear"}},{"customer":{"arrival":307,"crowd":"regulars","budget":468,"patience":72},"tick":307,"outcome":{"missed":"too_dear"}},{"customer":{"arrival":310,"crowd":"office","budget":836,"patience":24},"tick":310,"outcome":{"missed":"too_slow"}},{"customer":{"arrival":339,"crowd":"office","budget":733,"patience":56},"tick":339,"outcome":{"missed":"too_slow"}},{"customer":{"arrival":340,"crowd":"office","budget":676,"patience":32},"tick":340,"outcome":{"missed":"too_slow"}},{"customer":{"arrival":343,"crowd":"office","budget":890,"patience":60},"tick":343,"outcome":{"missed":"too_slow"}},{"customer":{"arrival":346,"crowd":"office","budget":867,"patience":24},"tick":346,"outcome":{"missed":"too_slow"}},{"customer":{"arrival":347,"crowd":"office","budget":939,"patience":28},"tick":347,"outcome":{"missed":"too_slow"}},{"customer":{"arrival":354,"crowd":"office","budget":630,"patience":64},"tick":354,"outcome":{"missed":"too_dear"}},{"customer":{"arrival":382,"crowd":"regulars","budget":775,"patience":76},"tick":382,"outcome":{"missed":"too_dear"}}],"arm":54,"is_closed":false,"gas_meter":46080}}
