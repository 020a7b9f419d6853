; A sunset over water, 32×16. Each line is a row of RRGGBB pixels.
1e1e6e 1e1e6e 1e1e6e 1e1e6e 1e1e6e 1e1e6e 1f1e6e 1f1f6e 1f1f6e 20206e 22216e 23226e 25246e 28266e 2b286e 2e2a6e 312d6e 342f6e 37316e 38326e 39326e 38326e 37316e 342f6e 312d6e 2e2a6e 2b286e 28266e 25246e 23226e 22216e 20206e
392671 392671 392671 392671 392671 3a2671 3a2771 3a2771 3b2871 3c2871 3e2a71 402b71 422e71 463071 493371 4d3671 513a71 553d71 583f71 5a4071 5a4171 5a4071 583f71 553d71 513a71 4d3671 493371 463071 422e71 402b71 3e2a71 3c2871
542e74 542e74 542e74 552e74 552e74 552e74 552f74 562f74 573074 583174 5a3374 5c3574 5f3874 633b74 673f74 6c4374 704773 744b73 784e73 7a5073 7b5173 7a5073 784e73 744b73 704773 6c4374 673f74 633b74 5f3874 5c3574 5a3374 583174
703678 703678 703678 703678 703678 703678 703778 713778 723877 733a77 753c77 783e77 7b4277 7f4677 844b76 895076 8e5576 935a75 965d75 996075 996175 996075 965d75 935a75 8e5576 895076 844b76 7f4677 7b4277 783e77 753c77 733a77
8b3e7b 8b3e7b 8b3e7b 8b3e7b 8b3e7b 8b3f7b 8c3f7b 8c407b 8d417b 8f427a 91457a 93487a 974c7a 9b5179 9f5679 a45c78 aa6277 ae6877 b26c76 b46f76 b57076 b46f76 b26c76 ae6877 aa6277 a45c78 9f5679 9b5179 974c7a 93487a 91457a 8f427a
a6467e a6467e a6467e a6467e a6467e a6477e a7477e a7487e a8497e a94b7d ab4e7d ae517d b1567c b55b7b b9627b be687a c26f79 c67578 ca7a78 cc7e77 cd7f77 cc7e77 ca7a78 c67578 c26f79 be687a b9627b b55b7b b1567c ae517d ab4e7d a94b7d
c14e81 c14e81 c14e81 c14e81 c14e81 c24f81 c24f81 c25081 c35181 c45380 c55680 c75a7f ca5f7f cd657e d06c7d d4737b d87a7a db8179 ebb294 fae4b3 fff5be fae4b3 ebb294 db8179 d87a7a d4737b d06c7d cd657e ca5f7f c75a7f c55680 c45380
23193c d36076 d36076 d36076 d36076 d36176 d36176 d46276 d46376 d56576 d66875 d86b75 da7075 dc7674 df7c74 e28373 e58a73 f1b890 fff5be fff5be fff5be fff5be fff5be f1b890 e58a73 e28373 df7c74 dc7674 da7075 d86b75 d66875 d56576
23193c 23193c e27566 e27566 23193c 23193c e27666 e27766 e37866 e37a66 e47c67 e57f67 e68367 e88868 ea8d68 ec9369 ee9969 fde7b0 fff5be fff5be fff5be fff5be fff5be fde7b0 ee9969 ec9369 ea8d68 e88868 e68367 e57f67 e47c67 e37a66
23193c 23193c 23193c 23193c 23193c 23193c 23193c f18c56 f18d57 f18e57 f29058 f29259 f3955a f4985b f59d5d f6a15f f7a560 fff5be fff5be fff5be fff5be fff5be fff5be fff5be f7a560 f6a15f f59d5d f4985b f3955a f29259 f29058 f18e57
23193c 23193c 23193c 23193c 23193c 23193c 23193c 23193c ffa147 ffa248 ffa349 ffa54b ffa74d ffa94f ffab51 ffae54 ffb157 ffeaae fff5be fff5be fff5be fff5be fff5be ffeaae ffb157 ffae54 ffab51 ffa94f ffa74d ffa54b ffa349 ffa248
6e4678 6e4678 6e4678 6e4678 6e4678 6e4678 6e4678 6e4678 6e4678 6e4678 6e4678 6e4678 6f4778 724a78 795078 865c78 9c6f78 ba8a78 dba878 f5bf78 ffc878 f5bf78 dba878 ba8a78 9c6f78 865c78 795078 724a78 6f4778 6e4678 6e4678 6e4678
563c6e 563c6e 563c6e 563c6e 563c6e 563c6e 563c6e 563c6e 563c6e 563c6e 563c6e 563c6e 563c6e 563c6e 563c6e 573d6e 5c416e 6d4f6f 957072 c99c75 e3b176 c99c75 957072 6d4f6f 5c416e 573d6e 563c6e 563c6e 563c6e 563c6e 563c6e 563c6e
3f3264 3f3264 3f3264 3f3264 3f3264 3f3264 3f3264 3f3264 3f3264 3f3264 3f3264 3f3264 403364 423564 483a65 544366 675268 82676b 9f7d6e b68f70 bf9671 b68f70 9f7d6e 82676b 675268 544366 483a65 423564 403364 3f3264 3f3264 3f3264
27285a 27285a 27285a 27285a 27285a 27285a 27285a 27285a 27285a 27285a 27285a 27285a 27285a 27285a 27285a 27295a 2b2b5b 39355c 574c61 7f6966 937869 7f6966 574c61 39355c 2b2b5b 27295a 27285a 27285a 27285a 27285a 27285a 27285a
0f1e50 0f1e50 0f1e50 0f1e50 0f1e50 0f1e50 0f1e50 0f1e50 0f1e50 0f1e50 0f1e50 0f1e50 101f50 112050 152251 1c2852 293054 393c57 4b495a 59535c 5f575d 59535c 4b495a 393c57 293054 1c2852 152251 112050 101f50 0f1e50 0f1e50 0f1e50
