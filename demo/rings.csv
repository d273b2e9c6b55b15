form,d_angstrom,role,area
I,4.19,main,30
I,3.70,required,15
II,4.24,main,30
III,4.25,main,30
III,3.86,required,14
IV,4.35,main,30
IV,4.15,required,27
IV,3.97,optional,5
IV,3.81,optional,5
V,4.58,main,30
V,3.98,required,10
V,3.87,required,7
V,3.75,required,7
V,3.67,optional,5
V,5.40,optional,4
VI,4.59,main,30
VI,3.86,required,8
VI,3.70,required,12
VI,4.04,optional,3
VI,5.43,optional,4
