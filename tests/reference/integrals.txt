5 2 7 3.2768114943672529260492354092896328959204616502124 14.740403611519756758041156685704027291137155020949
5 5 10 22.662347996158329612513337115861945617383919740816 172.10565183009417158122073535133936164169124066981
5 5 1 8.5882818572543184980001004928655001335982910119238 5.0830879380478315829563990312205626291386132652102
1000 1001 300 438929.32665627297372498148660142884200712155478971 79779300.61986662931316820333690623854854518508444
1 300 40 0.13216425170687526068828528771042806097280238023859 2.6549298777226665944975003303996646922818688063146
3 4 90000 8.9999999911111111316872427332384970833166063327043 809966.75248486111806845577234210231747748602804686
7 9 1 7.3703031633163340795196121816833579796260672583246 3.7299330725823732761170256393534269235233713456316
