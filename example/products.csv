product,price,floor,screen+,ram_gb+,disk_gb+,kg-,os=
Air 13,799.00,620.00,13.3,8,256,1.3,Linux
Plus 14,899.00,640.00,14,16,512,1.3,Linux
Pro 15,1099.00,600.00,15.6,32,1024,1.3,Linux
Slate 13,949.00,700.00,13.3,8,256,1.3,Windows
Flex 14,749.00,500.00,14,16,,1.2,Linux
